// The choices that hold for every town.
import storage
import ./art/palette { Palette }

live saved_palette = storage.slot("palette", Palette.morning)
pub live palette = @saved_palette.value

pub fn choose_palette(chosen: Palette) { @saved_palette.set(chosen) }
