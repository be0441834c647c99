#!/bin/sh
# Checks what each ban stops, if an integrator knows this package by a scope of its own. The ban by
# name is for the lab's scope alone.
. test/lab/integrator.sh
start_labs acme
expect_a_grant_to_be_needed

#          Rights       No ban   By name  On opt-outs  Those two  For every scope
expect_row granted      shrinks  shrinks  banned       banned     banned
expect_row trusted      shrinks  shrinks  shrinks      shrinks    banned
expect_row all-trusted  shrinks  shrinks  shrinks      shrinks    banned
