# Good Run List Builder

An HTTP service on Postgres. Shift crews mark each luminosity block of a run good or bad for their subsystem, and sign their flags off at handover. Analysts name the subsystems that they need, and get the merged intervals that are good for all of them, with the delivered luminosity.
