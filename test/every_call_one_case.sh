#!/bin/sh
# Releases the program of every_call.sh for a variant of one case, which needs proof steps of its
# own (see variant_proofs.stet).
exec test/every_call.sh 1
