// Tells whoever runs the command about trouble, on standard error.
import system

pub fn warn(message: Str) { Log.line("consent-sync: {system.unquoted_line(message)}") }
