// Condenses the weakest cuts between all pairs of a network's nodes into one Gomory-Hu tree.

pub module

import ./network

pub type Edge = network.Edge
pub type NetworkError = network.NetworkError
