// The latest values of a signal. Older ones are written over.

pub type Ring { pub readonly values: List<F64>, newest: Int = 0 }
  claim 0 <= @newest < @values.size

pub fn Ring.new(size: Size) -> Ring {
  proved require size > 0

  Ring { values: List.filled(size, 0.0) }
}

pub fn Ring.push(edit self, value: F64) {
  @newest = if @newest == 0 { @values.size - 1 } else { @newest - 1 }
  @values[@newest] = value
}

pub fn Ring.ago(self, age: Int) -> F64 { @values[(@newest + age) % @values.size] }
