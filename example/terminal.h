// A terminal session. Here it's connected to a pretend bank application in the same process.
#ifndef TERMINAL_H
#define TERMINAL_H
#include <stdbool.h>
#include <stddef.h>

enum { ROWS = 24, COLUMNS = 80, MAX_PAYMENTS = 32 };
enum { ENTER = 0x7D, CLEAR = 0x6D, PF3 = 0xF3, PF7 = 0xF7, PF8 = 0xF8, PF10 = 0x7A };  // As on a 3270.

typedef enum { SIGN_ON, MENU, INQUIRY, HISTORY, CUSTOMER, PAYEES, PAYEE, TRANSFER, CONFIRM, POSTED, REFUSED } Place;
typedef enum { NO_MISHAP, LOSE_KEY, LOSE_ANSWER, BROADCAST, BUSY, ABEND, SIGN_OFF } Mishap;
typedef struct { char from[9], to[9], amount[11], reference[13]; } Payment;

typedef struct {
  char screen[ROWS][COLUMNS];

  // The application's side.
  Place place;
  const char *notice;  // What's showing in place of the screen, or NULL.
  Payment form, ledger[MAX_PAYMENTS];
  char customer[9];
  int payment_count, page, payee;

  // This happens to the key with that number, counting from 1.
  Mishap mishap;
  int mishap_at, key_count;
} Terminal;

void terminal_connect(Terminal *terminal);
void terminal_type(Terminal *terminal, int row, int column, const char *text, size_t size);

// Returns false if no screen came before the deadline.
bool terminal_press(Terminal *terminal, int key);
#endif
