// Counts the times that a save has turned out to hold something that this tab didn't write. That
// comes from another tab, or from a crash's recovery. A save only notes it here, and play.stet acts
// on it, so reading or writing a save never changes the open game.
pub var count = 0

var count_taken_up = 0

pub live is_waiting = @count_taken_up < @count

pub fn note() { @count += 1 }
pub fn mark_taken_up() { @count_taken_up = @count }
