name,junction
Telliskivi,depot
