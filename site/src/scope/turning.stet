// An angle that grows in equal steps from zero, which is far quicker than a sine at each.

pub type Turning {
  pub readonly cosine: F64 = 1.0,
  pub readonly sine: F64 = 0.0,
  step_cosine: F64,
  step_sine: F64,
}

pub fn Turning.new(step: F64) -> Turning {
  Turning { step_cosine: step.cos(), step_sine: step.sin() }
}

pub fn Turning.step(edit self) {
  cosine = @cosine * @step_cosine - @sine * @step_sine
  @sine = @cosine * @step_sine + @sine * @step_cosine
  @cosine = cosine
}
