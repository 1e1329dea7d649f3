import csv
import os

factor = float(open("calibration.txt").read())
os.makedirs("clean", exist_ok=True)
for hole in os.listdir("raw"):
    with open(os.path.join("raw", hole, hole + ".csv")) as raw, open("clean/%s.csv" % hole, "w") as out:
        for row in csv.DictReader(raw):
            print(row["depth"], float(row["density"]) * factor, sep=",", file=out)
