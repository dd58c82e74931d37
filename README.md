# Read It Back

An HTTP message service for satellite operators. An instruction is acknowledged by restating it, and
the service checks that the two really agree.
