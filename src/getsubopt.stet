// glibc's getsubopt. getsubopt.c answers the port, and options.stet checks what it says.

// What one call of getsubopt found.
pub data Suboption {
  key_index: Size?,  // This is none if the key isn't among those given.
  value: Text?,      // For an unknown key, glibc gives the whole option here.
}

pub port Getsubopt {
  split(text: Str, keys: [Text]) readonly -> List<Suboption>
    require not text.has(0)
}
