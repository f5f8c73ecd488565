import ./examples
import ./helpers { add, tangle }

test "any patch comes back from its link" (seed: u32) {
  expect from_fragment(to_fragment(tangle(seed))) == tangle(seed)
}

fn forged(real: Str, fake: Str) -> Patch? {
  text = json.encode(examples.one_tone())
  expect text.contains(real)
  from_fragment(codec.base64_url(text.replace(real, fake)))
}

test "a link that breaks a rule is refused" {
  expect forged(`"module":2,"input":"pitch"`, `"module":0,"input":"sound"`) is none
  expect forged(`"module":2,"input":"pitch"`, `"module":7,"input":"pitch"`) is none
  expect forged(`"speaker"`, `"echo"`) is none
}

test "a link can't bring in two modules of one name, or a name that the drawer wouldn't give" {
  expect forged(`"keyboard","number":1`, `"sequencer","number":24`)?.name_of(1) == "Sequencer 24"
  for number in [-5, 0, 25] {
    expect forged(`"oscillator","number":1`, `"oscillator","number":` + "{number}") is none
  }

  var patch = examples.one_tone()
  _ = add(edit patch, :oscillator)
  twins = json.encode(patch).replace(`"number":2`, `"number":1`)
  expect from_fragment(to_fragment(patch)) == patch
  expect from_fragment(codec.base64_url(twins)) is none
}

test "a link can't turn a knob past its end" {
  patch = forged(`"turned":[]`, `"turned":[["volume",9000]]`) else panic("it's a patch")
  expect patch.modules.get(0)?.value(:volume) == 100.0
}

test "a link carries a bypass, but not on a module that has no switch" {
  var patch = examples.Example.brass.patch()
  patch.adjust(5, :bypass(true))
  expect from_fragment(to_fragment(patch))?.modules.get(5)?.is_bypassed == true
  expect forged(`"is_bypassed":false`, `"is_bypassed":true`) is none
}

test "a link from before there was a switch has nothing bypassed" {
  older = json.encode(examples.Example.mallets.patch()).replace(`,"is_bypassed":false`, "")
  expect not older.contains("bypass")
  expect from_fragment(codec.base64_url(older)) == examples.Example.mallets.patch()
}
