# Office Move Sequencer
A desk directory server that turns a transaction's final seating into nightly moves.
