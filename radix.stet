// Packs bounded fields, options and variants into a single number by counting their possibilities,
// so that no field wastes a fraction of a bit.

pub module
