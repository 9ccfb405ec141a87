// How a script fails when it gets a wrong answer. This file has no `main`, so it isn't one itself.

pub data Mismatch { what: Text }
