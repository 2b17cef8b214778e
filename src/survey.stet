// The list of interferers that the receiver goes by.
import ./interference { Interferer, built_in }

pub type Survey { pub readonly interferers: List<Interferer> }

pub fn Survey.new() -> Survey { Survey { interferers: built_in } }
