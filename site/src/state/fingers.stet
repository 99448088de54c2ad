// How a press that may turn into a scroll differs from a mouse's.

// A pen scrolls the page as a finger does.
pub fn can_scroll(event: PointerEvent) -> Bool { event.touch or event.pen }

// How far a finger may slip in a tap. A browser that's going to scroll has begun to by then.
pub const slack = 16.0
