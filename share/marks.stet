// The architect's revision marks, such as the C in "A-101 Site plan Rev C".

// Marks have no order, and 01 differs from 1.
pub type Mark = Text where 1 <= it.size <= 4 and it.bytes.all(c => c is 'A'..='Z' | '0'..='9')
