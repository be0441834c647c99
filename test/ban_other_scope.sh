#!/bin/sh
# An integrator chooses the scope that it knows this package by, and needn't choose the lab's.
exec sh test/ban/integrator.sh acme
