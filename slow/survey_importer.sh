#!/bin/sh
# Proves and runs the README's example of `survey` in a new project.
exec sh slow/importer.sh '## Stopping early' 'That prints:'
