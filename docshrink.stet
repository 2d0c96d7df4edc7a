// Compresses a stream of nested objects and arrays.

pub module
