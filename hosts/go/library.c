// cgo compiles the C files in this folder, and not those in lib/.
#include "lib/cardrules_rt.c"
#include "lib/cardrules_try.c"
