import ./examples
import ./helpers { tangle }

test "any patch comes back from its link" (seed: u32) {
  expect from_fragment(to_fragment(tangle(seed))) == tangle(seed)
}

fn forged(real: Str, fake: Str) -> Patch? {
  text = json.encode(examples.one_tone())
  expect text.contains(real)
  from_fragment(codec.base64_url(text.replace(real, fake)))
}

test "a link that breaks a rule is refused" {
  expect forged(`"module":2,"input":"pitch"`, `"module":0,"input":"sound"`) is none
  expect forged(`"module":2,"input":"pitch"`, `"module":7,"input":"pitch"`) is none
  expect forged(`"speaker"`, `"echo"`) is none
}

test "a link can't turn a knob past its end" {
  patch = forged(`"turned":[]`, `"turned":[["volume",9000]]`) else panic("it's a patch")
  expect patch.modules.get(0)?.value(:volume) == 100.0
}
