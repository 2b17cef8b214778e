// One mixing stage.
import ./band { Band }

// Which of a mixer's products is meant.
pub type Conversion =
  | sum        // input + oscillator
  | low_side   // input - oscillator
  | high_side  // oscillator - input, which flips the band

pub data Mixer { oscillator: Int, conversion: Conversion }

pub fn Mixer.flips(self) -> Bool { @conversion is :high_side }

pub fn Mixer.output(self, input: Int) -> Int {
  match @conversion {
    :sum => input + @oscillator
    :low_side => input - @oscillator
    :high_side => @oscillator - input
  }
}

pub fn Mixer.input(self, output: Int) -> Int {
  match @conversion {
    :sum => output - @oscillator
    :low_side => output + @oscillator
    :high_side => @oscillator - output
  }
}

pub fn Mixer.output_band(self, input: Band) -> Band {
  require not input.is_empty()

  Band.between(@output(input.low), @output(input.high))
}

pub fn Mixer.input_band(self, output: Band) -> Band {
  require not output.is_empty()

  Band.between(@input(output.low), @input(output.high))
}
