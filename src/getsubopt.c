// The C side of getsubopt.stet.
#include <stdlib.h>
#include <string.h>
#include "stet.h"

static SuboptionList getsubopt_split(Text text, TextList keys) {
  // getsubopt wants a null pointer after the last key, which the zeroed memory supplies.
  char **tokens = stet_allocate((keys.size + 1) * sizeof *tokens);
  for (size_t i = 0; i < keys.size; i++) tokens[i] = (char *)keys.data[i].data;

  // getsubopt writes a zero over each comma, so it gets a copy.
  char *rest = stet_allocate(text.size + 1);
  memcpy(rest, text.data, text.size);

  SuboptionList found = {0};
  while (*rest != '\0') {
    char *value = NULL;
    int key_index = getsubopt(&rest, tokens, &value);

    Suboption suboption = {0};
    if (key_index >= 0) suboption.key_index = (IntOrNone){true, key_index};
    if (value != NULL) suboption.value = (TextOrNone){true, stet_string(value)};
    stet_push(&found, suboption);
  }

  return found;
}
