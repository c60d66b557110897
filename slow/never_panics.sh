#!/bin/sh
# Releases a program that forbids panics with the other types that README.md's promise names.
exec test/never_panics.sh '
  ask_stepped<u8>(1, 2)
  ask_stepped<F64>(1.0, 2.0)
  ask_stepped<Usd>(1, 2)
  ask_stepped(Date { year: 2027, month: 1, day: 1 }, Date { year: 2027, month: 2, day: 1 })
  ask<Text>("a", "m")
'
