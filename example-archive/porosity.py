from pathlib import Path

TOP = Path(r"D:\Core Data")
for table in (TOP / "site_a" / "clean").glob("*.csv"):
    hole = table.stem
    xrf = TOP / "xrf" / f"{hole}.txt"
    grain = float(xrf.read_text()) if xrf.exists() else 2.65
    densities = map(float, table.read_text().split(","))
    (TOP / "por" / f"{hole}.csv").write_text("".join(f"{1 - each / grain:.2f}\n" for each in densities))
