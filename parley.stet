// Lets the two ends of a serial link bargain over frame size, checks and escaping.

pub module
