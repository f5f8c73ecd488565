// Small line drawings of the waves and the modules.
import ../patch/kinds { Band, Kind, Shape }

pub table shape_outline(shape: Shape) -> Str {
  :sine     => "M2 8Q7-4 12 8T22 8"
  :triangle => "M2 8L7 2L17 14L22 8"
  :saw      => "M2 14L12 2V14L22 2V14"
  :square   => "M2 14V2H12V14H22V2"
  :random   => "M2 10H7V2H12V14H17V6H22"
}

pub table band_outline(band: Band) -> Str {
  :low    => "M2 4H11Q16 4 20 14"
  :middle => "M3 14Q9 3 12 3T21 14"
  :high   => "M22 4H13Q8 4 4 14"
}

pub table kind_outline(kind: Kind) -> Str {
  :oscillator => "M2 8Q4.5-4 7 8T12 8T17 8T22 8"
  :noise      => "M2 8L4 4L6 13L8 2L10 10L12 6L14 14L16 3L18 11L20 6L22 8"
  :filter     => "M2 6H9Q12 6 14 2Q17 6 20 14"
  :amplifier  => "M2 8H7M7 2V14L18 8ZM18 8H22"
  :mixer      => "M2 2H6L14 8L6 14H2M2 8H22"
  :folder     => "M2 14L7 2L12 9L17 2L22 14"
  :echo       => "M3 1V15M9 3V13M15 5V11M21 7V9"
  :slow_wave  => "M2 8Q7-4 12 8T22 8"
  :envelope   => "M2 14L6 2L10 8H17L22 14"
  :sequencer  => "M2 12H5M8 7H11M14 3H17M19 9H22"
  :keyboard   => "M3 2H21V14H3ZM9 2V14M15 2V14"
  :speaker    => "M4 6H8L13 2V14L8 10H4ZM17 4Q21 8 17 12"
}

pub view Glyph(outline: Str) {
  <svg class="glyph" viewBox="0 0 24 16" aria-hidden="true"><path d={outline}/></svg>
}
