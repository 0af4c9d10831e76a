// Counts that rise for as long as the game lasts. A tick is proved to panic nowhere but here.

pub fn add(total: Int, more: Int) -> Int { total + more }

pub fn tick_after(tick: Size, ticks: Size) -> Size { tick + ticks }
