// Days begin and end by the museum's clock, whose zone main reads from TZ.
import settings
import time { Date }
import zone { Zone }

pub fn today() -> Date { settings.Given<Zone>.get().to_local(Clock.now()).date }
