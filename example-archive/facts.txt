# The old lab computer
path D:\Core Data = .
runs-from site_a/join.py = site_a
retired clean_old.py
original por/lab_plugs.csv
optional porosity.py:7
