// The tool that's in the player's hand.
import ./rules/piece { Kind, Storeys }
import ./rules/tool { Slope, Tool }

pub var kind = Kind.walkway
pub var is_erasing = false
var storeys: Storeys = 4

// Paths are mostly built upward and streams downward, so each remembers its own slope.
var path_slope = Slope.up
var water_slope = Slope.down

pub live tool = Tool {
  kind: @kind,
  slope: if @kind.medium == :path { @path_slope } else { @water_slope },
  storeys: @storeys,
}

pub live has_slope = not @is_erasing and @kind.form is :ramp | :shaft
pub live has_height = not @is_erasing and @kind.form == :shaft

pub fn pick(chosen: Kind) {
  @kind = chosen
  @is_erasing = false
}

pub fn pick_afresh(chosen: Kind) {
  pick(chosen)
  @path_slope = :up
  @water_slope = :down
}

pub fn pick_eraser() { @is_erasing = true }

pub fn set_slope(slope: Slope) {
  if @kind.medium == :path { @path_slope = slope } else { @water_slope = slope }
}

pub fn flip() {
  if @has_slope {
    set_slope(if @tool.slope == :up { :down } else { :up })
  }
}

// After the greatest height comes the least.
pub fn heighten() { @storeys = Storeys.of(@storeys + 1) else 4 }

pub fn set_storeys(count: Storeys) { @storeys = count }
