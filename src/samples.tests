// Helpers for the tests that build values themselves, without running the server.
import ./names { Name }

pub fn named(typed: Str) -> Name { Name.read(typed) else panic("that's a name") }
