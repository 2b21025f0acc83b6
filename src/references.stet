// Works out which part a word such as "hook" or "contraption" stands for.
