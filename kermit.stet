// Runs both ends of a Kermit file transfer. The caller keeps the port, the files and the clock.

pub module
