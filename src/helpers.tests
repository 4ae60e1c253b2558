import ./number { Number }

pub fn parsed(text: Str) -> Number { Number.read(text) else panic("the test has a bad number") }
