// Tells what kind of file a text is, which decides how its lines are read.
import ./names

// In code, `key = abc` names a variable. In a file of settings, it gives a value, as it does in a
// shell script, where a command may follow, and in YAML, which has anchors and mappings in braces.
// In JSON, a string may hold the lines of another file.
pub type Syntax = code | settings | shell | yaml | json

const code_extensions = names.vocabulary("""
  c cc cjs clj cpp cs cxx dart erl ex exs go groovy h hpp hs htm html java js jsx kt kts lua m mjs ml mm php
  pl pm py pyi r rb rs s scala stet svelte swift ts tsx vb vue zig
  """)

const shells = names.vocabulary("sh bash zsh")

pub fn syntax_of(file_name: Str, text: [u8] = []) -> Syntax {
  extension = (file_name.cut_last('.').1 else "").lower_ascii()
  if shells.has(extension.bytes) or begins_with_shell(text) { return :shell }
  if extension == "yml" or extension == "yaml" { return :yaml }
  if extension == "json" or extension == "ipynb" { return :json }
  if code_extensions.has(extension.bytes) { :code } else { :settings }
}

// Returns whether the first line is like `#!/bin/sh` or `#!/usr/bin/env bash`.
fn begins_with_shell(text: [u8]) -> Bool {
  command = text.strip_prefix("#!") else return false
  command.cut('\n').0.words().any(word => shells.has(word.cut_last('/').1 else word))
}
