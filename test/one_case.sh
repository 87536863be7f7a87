#!/bin/sh
# A variant of one case needs proof steps of its own (see name.stet).
exec test/every_call.sh 1
