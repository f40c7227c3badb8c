// Gathers the particles of a simulated collision into jets.

pub module

import ./core/momentum

pub type Momentum = momentum.Momentum
