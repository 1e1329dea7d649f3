import os
import shutil

for name in os.listdir("site_a/raw"):
    shutil.copy("site_a/raw/" + name, "site_a/clean/" + name)
