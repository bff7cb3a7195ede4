// A compact filter that tells a rover which terrain tiles might be hazardous.

pub module
