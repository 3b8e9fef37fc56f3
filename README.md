# Exhibition object loan desk

An HTTP service on Postgres where museum staff request, approve and hand over objects for display, without exceeding each object's lifetime budget of light.
