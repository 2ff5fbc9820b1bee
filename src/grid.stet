// The nodes of a travel-time table, in kilometers.

pub type Axis = List<F64> where it.size >= 2 and every i in 1..it.size { it[i - 1] < it[i] }

pub data Grid { phase: Text, distances: Axis, depths: Axis }
