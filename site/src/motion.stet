// The ripples are the game, so they always move in a round. Elsewhere they can keep still.
pub fn prefers_stillness() -> Bool { Window.matches_media("(prefers-reduced-motion: reduce)") }
