from pathlib import Path
from statistics import mean

Path("averages").mkdir(exist_ok=True)
for table in Path("clean").glob("*.csv"):
    hole = table.stem
    densities = [float(line.split(",")[1]) for line in table.read_text().splitlines()]
    Path("averages", f"{hole}.txt").write_text(f"{mean(densities):.2f}\n")
