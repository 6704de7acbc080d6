// The jobs that use the generator today.
import big { Integer }

// A job as the operator listed it. Its seed may be above the modulus, and it may have no count.
pub data Job { name: Text, seed: Integer, draws: Integer? }
