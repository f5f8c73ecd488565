fn said(motion: Motion) -> Text { motion.words(:pitch).join(", ") }

test said {
  :tone(261.6256) => "262 Hz, C4, 0 cents"
  :tone(523.0)    => "523 Hz, C5, -1 cent"
  :tone(254.0)    => "254 Hz, B3, +49 cents"
  :tone(30.0)     => "30.0 Hz, B0, -49 cents"
  :steady(-1.5)   => "Steady at -1.50, -36 semitones"
  :steady(0.0417) => "Steady at 0.04, +1 semitone"
  :steady(0.1)    => "Steady at 0.10, +2.4 semitones"
  :steady(-0.001) => "Steady at 0.00, 0 semitones"
}
