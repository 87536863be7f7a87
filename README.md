# aliasmap
A Stet package: a map in which each value has one preferred key, any number of aliases, and nicknames that it may share with others.
