// The map of the pretend bank application.
#include "gateway.h"

#define TITLE(title) LIST(nav_Mark, MARK(1, 30, title))
#define BACK_TO_MENU LIST(nav_Move, {.key = PF3, .to = TEXT("menu")})
#define OPTION(digit, screen) \
  {.fills = LIST(nav_Value, VALUE("option", digit)), .key = ENTER, .to = TEXT(screen)}
#define PAYMENT_FIELDS \
  FIELD("from", 3, 20, 8), FIELD("to", 4, 20, 8), FIELD("amount", 5, 20, 10), FIELD("reference", 6, 20, 12)

// The bank's lists only differ in their columns.
#define LIST_OF(...) SOME({ \
  .columns = LIST(nav_Field, __VA_ARGS__), \
  .rows_per_page = 3, \
  .next_key = PF8, \
  .end = {.kind = nav_ListEnd_last_page_shows, .last_page_shows = MARK(24, 2, "END OF LIST")}, \
  .page_number = SOME(FIELD("page", 1, 75, 3)), \
})

static nav_Screen screens[] = {
  {.name = TEXT("sign on"), .marks = TITLE("SIGN ON"),
   .fields = LIST(nav_Field, FIELD("user", 3, 20, 8)),
   .moves = LIST(nav_Move, {.fills = LIST(nav_Value, VALUE("user", "GATEWAY")), .key = ENTER, .to = TEXT("menu")})},

  {.name = TEXT("menu"), .marks = TITLE("MAIN MENU"),
   .fields = LIST(nav_Field, FIELD("option", 3, 20, 1)),
   .moves = LIST(nav_Move, OPTION("1", "inquiry"), OPTION("2", "transfer"), OPTION("3", "customer"))},

  {.name = TEXT("inquiry"), .marks = TITLE("ACCOUNT INQUIRY"), .moves = BACK_TO_MENU,
   .fields = LIST(nav_Field, FIELD("account", 3, 20, 8))},

  {.name = TEXT("history"), .marks = TITLE("PAYMENT HISTORY"), .moves = BACK_TO_MENU,
   .fields = LIST(nav_Field, FIELD("account", 3, 20, 8)),
   .listing = LIST_OF(FIELD("reference", 6, 2, 12), FIELD("to", 6, 20, 8), FIELD("amount", 6, 32, 10))},

  // The form and its error have the same title, so `unless` keeps them apart.
  {.name = TEXT("transfer"), .marks = TITLE("FUNDS TRANSFER"), .moves = BACK_TO_MENU,
   .unless = LIST(nav_Mark, MARK(23, 2, "ERROR:")),
   .fields = LIST(nav_Field, PAYMENT_FIELDS)},

  // Its payment fields tell a job's own refusal from somebody else's.
  {.name = TEXT("transfer error"), .moves = BACK_TO_MENU,
   .marks = LIST(nav_Mark, MARK(1, 30, "FUNDS TRANSFER"), MARK(23, 2, "ERROR:")),
   .fields = LIST(nav_Field, FIELD("reason", 23, 9, 70), PAYMENT_FIELDS)},

  {.name = TEXT("confirm"), .marks = TITLE("CONFIRM TRANSFER"), .moves = BACK_TO_MENU,
   .fields = LIST(nav_Field, PAYMENT_FIELDS),
   .submit_keys = LIST(int64_t, PF10)},

  {.name = TEXT("posted"), .marks = TITLE("TRANSFER POSTED"), .moves = BACK_TO_MENU,
   .fields = LIST(nav_Field, PAYMENT_FIELDS)},

  {.name = TEXT("customer"), .marks = TITLE("CUSTOMER INQUIRY"), .moves = BACK_TO_MENU,
   .fields = LIST(nav_Field, FIELD("customer", 3, 20, 8))},

  {.name = TEXT("payees"), .marks = TITLE("PAYEE LIST"), .moves = BACK_TO_MENU,
   .fields = LIST(nav_Field, FIELD("customer", 3, 20, 8)),
   .listing = LIST_OF(FIELD("name", 6, 6, 12), FIELD("account", 6, 20, 8))},

  {.name = TEXT("payee"), .marks = TITLE("PAYEE DETAILS"), .moves = BACK_TO_MENU,
   .fields = LIST(nav_Field, FIELD("name", 3, 20, 20), FIELD("status", 4, 20, 10))},

  {.name = TEXT("broadcast"), .marks = LIST(nav_Mark, MARK(12, 2, "*** BROADCAST ***")),
   .dismiss_key = SOME(CLEAR)},

  // The application has thrown away what it was sent, so the job sends that again.
  {.name = TEXT("busy"), .marks = LIST(nav_Mark, MARK(12, 2, "SYSTEM BUSY")),
   .dismiss_key = SOME(CLEAR), .drops_keys = true},
};

#define PAYMENT \
  LIST(nav_Binding, INPUT("from", "from"), INPUT("to", "to"), INPUT("amount", "amount"), \
       INPUT("reference", "reference"))

// The route to the history of whichever account this input names.
#define HISTORY_OF(input) { \
  .steps = LIST(nav_Step, \
    {.screen = TEXT("inquiry"), .fills = LIST(nav_Binding, INPUT("account", input)), .key = ENTER}), \
  .goal = TEXT("history"), \
  .goal_checks = LIST(nav_Binding, INPUT("account", input)), \
}

static nav_Task tasks[] = {
  {.name = TEXT("history"), .only_reads = true, .route = HISTORY_OF("account")},

  {.name = TEXT("transfer"),
   .route = {
     .steps = LIST(nav_Step,
       {.screen = TEXT("transfer"), .fills = PAYMENT, .key = ENTER},
       {.screen = TEXT("confirm"), .checks = PAYMENT, .key = PF10}),
     .goal = TEXT("posted"),
     .goal_checks = PAYMENT,
     .refusals = LIST(nav_Text, TEXT("transfer error")),
   },
   .lookup = SOME({
     .route = HISTORY_OF("from"),
     .matches = LIST(nav_Binding, INPUT("reference", "reference"), INPUT("to", "to"), INPUT("amount", "amount")),
   })},

  // Two payees can share a name, so the pick has a back key, and the whole list is read first.
  {.name = TEXT("show payee"), .only_reads = true,
   .route = {
     .steps = LIST(nav_Step,
       {.screen = TEXT("customer"), .fills = LIST(nav_Binding, INPUT("customer", "customer")), .key = ENTER},
       {.screen = TEXT("payees"), .checks = LIST(nav_Binding, INPUT("customer", "customer")), .key = ENTER,
        .pick = SOME({
          .matches = LIST(nav_Binding, INPUT("name", "payee")),
          .selection = FIELD("select", 6, 2, 2),
          .text = TEXT("S"),
          .back_key = SOME(PF7),
        })}),
     .goal = TEXT("payee"),
     .goal_checks = LIST(nav_Binding, INPUT("name", "payee")),
   }},
};

const nav_Description bank_map = {
  .grid = {.rows = ROWS, .columns = COLUMNS},
  .screens = {screens, sizeof screens / sizeof *screens, 0},
  .tasks = {tasks, sizeof tasks / sizeof *tasks, 0},
};
