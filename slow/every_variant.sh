#!/bin/sh
# Releases the program that makes every call, for each size of variant that README.md promises.
# Run it from the package's folder after changing a claim or a proof. It takes about 40 minutes.
exec test/every_call.sh $(seq 1 60)
