test "a file's extension says whether it's code" {
  expect syntax_of(each("a.py", "src/A.JS")) == :code
  expect syntax_of(each(".env", "a.ini", "Dockerfile", "a.py/config", "a.yml.txt")) == :settings
  expect syntax_of(each("a.yml", "b/A.YAML")) == :yaml
  expect syntax_of(each("a.json", "b/A.IPYNB")) == :json
}

test "a shell script is known by its name or its first line" {
  expect syntax_of(each("a.sh", "bin/a.bash", "a.zsh")) == :shell
  first_line = each("#!/bin/sh", "#! /bin/zsh -e", "#!/usr/bin/env -S bash -e")
  expect syntax_of(each("run", "run.pl"), "{first_line}\nls") == :shell
  text = each("#!/bin/fish", "#!/opt/sh/python", "#!/bin/perl\nexec sh", "\n#!/bin/sh", "# sh")
  expect syntax_of(each("sh", "a.fish", "a.sh/run"), text) == :settings
}
