// cgo only compiles the C files that are in this folder.
#include "lib/borders_rt.c"
#include "lib/borders_try.c"
