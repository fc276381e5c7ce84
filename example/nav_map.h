// Shorthand for writing a map as C data. Each text has to be a string literal.
#ifndef NAV_MAP_H
#define NAV_MAP_H
#include "nav.h"

#define TEXT(literal) {"" literal, sizeof(literal) - 1, 0}
#define LIST(type, ...) {(type[]){__VA_ARGS__}, sizeof((type[]){__VA_ARGS__}) / sizeof(type), 0}
#define SOME(...) {.is_some = true, .value = __VA_ARGS__}

#define MARK(r, c, shown) {.row = r, .column = c, .text = TEXT(shown)}
#define FIELD(n, r, c, w) {.name = TEXT(n), .row = r, .column = c, .width = w}
#define VALUE(f, typed) {.field = TEXT(f), .text = TEXT(typed)}
#define INPUT(f, n) {.field = TEXT(f), .source = {.kind = nav_Source_input, .input = TEXT(n)}}
#define FIXED(f, t) {.field = TEXT(f), .source = {.kind = nav_Source_fixed, .fixed = TEXT(t)}}

// The two arguments that printf's %.*s needs, since the library's texts don't end in a zero.
#define SHOW(text) (int)(text).size, (text).data
#endif
