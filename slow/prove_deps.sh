#!/bin/sh
# All of the package's claims can be proved from a project that has just added it.

. test/helpers/importer.sh

enter_new_project
stet prove deps
