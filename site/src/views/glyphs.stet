// Small line drawings of the waves and the modules.
import ../patch/kinds { Band, Kind, Shape }

pub table shape_outline(shape: Shape) -> Str {
  :sine     => "M2 8Q7-4 12 8T22 8"
  :triangle => "M2 8L7 2L17 14L22 8"
  :saw      => "M2 14L12 2V14L22 2V14"
  :square   => "M2 14V2H12V14H22V2"
  :random   => "M2 10H7V2H12V14H17V6H22"
}

pub table band_outline(band: Band) -> Str {
  :low    => "M2 4H11Q16 4 20 14"
  :middle => "M3 14Q9 3 12 3T21 14"
  :high   => "M22 4H13Q8 4 4 14"
}

pub view Glyph(outline: Str) {
  <svg class="glyph" viewBox="0 0 24 16" aria-hidden="true"><path d={outline}/></svg>
}
