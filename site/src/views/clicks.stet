// When a button gives way to another as soon as it's pressed, the second half of a double click
// would land on that one.
pub fn is_first_click(event: PointerEvent) -> Bool { event.click_count <= 1 }
