// Tells a press of its own from the rest of a double click or double tap.

pub fn is_separate(press: PointerEvent) -> Bool { press.click_count <= 1 }
