test "each word of an alphabet starts with its letter, and stands for nothing else" {
  for key, entry in entries {
    if entry.sense == :alphabet_word { expect entry.readings == [key[..1]] }
  }
}
