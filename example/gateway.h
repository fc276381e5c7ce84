// A small gateway, which carries out what a job says on a terminal session.
#ifndef GATEWAY_H
#define GATEWAY_H
#include <stdio.h>
#include "nav_map.h"
#include "terminal.h"

extern const nav_Description bank_map;

// Both of these point into the strings that they're given.
nav_Str str(const char *text);
nav_Input input(const char *name, const char *value);

// Runs a job to its end, and says what it does in `log`, unless that's NULL. The caller frees the
// result with nav_drop_Outcome.
nav_Outcome run_job(nav_Job *job, Terminal *terminal, FILE *log);
#endif
