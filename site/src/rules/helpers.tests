import ./cards { Card }

pub const sock = Card { kind: :sock }
pub const bone = Card { kind: :bone }
pub const ball = Card { kind: :ball }
pub const golden_sock = Card { kind: :sock, is_golden: true }
