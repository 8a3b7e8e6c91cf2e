import switchpoints { Fraction }

pub data UnreadableStep { text: Text }

pub fn read_step(text: Str) -> Fraction { Fraction.parse(text) else fail UnreadableStep { text } }
