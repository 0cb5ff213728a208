% The bibliography of an imaginary lab that studies how bees find their way.
% Every paper, author and identifier in it is made up.

@string{jin = "Journal of Insect Navigation"}
@string{hm = "Hive \& Mind"}
@string{nl = "Neuroethology Letters"}

% The classics

@book{aldous1968, author = {Aldous, Miriam}, year = 1968, publisher = {Meadow Press},
  title = {The Orientation of Bees}}
@article{brandt1984, author = {Brandt, J{\"u}rgen and Okafor, Ngozi}, year = 1984, journal = jin,
  title = {A method for training foragers to an artificial feeder},
  doi = {10.5555/jin.1984.12}, cites = {aldous1968}}

% The sky compass

@article{castell1997, author = {Castell, Pau}, year = 1997, journal = nl,
  title = {Polarization-sensitive cells at the dorsal rim of the eye},
  doi = {10.5555/nl.1997.3}, cites = {aldous1968}}
@article{dvorak2006, author = {Dvo{\v{r}}{\'a}k, Eva and Castell, Pau}, year = 2006, journal = jin,
  title = {Foragers keep their heading under broken cloud},
  doi = {10.5555/jin.2006.41}, cites = {aldous1968, brandt1984, castell1997, 10.5555/optics.1990.7}}
@article{eze2015, author = {Eze, Chidi and Lindqvist, Saga and Dvo{\v{r}}{\'a}k, Eva}, year = 2015,
  title = {A ring of compass neurons in the central complex}, journal = nl,
  doi = {10.5555/nl.2015.88}, cites = {aldous1968, castell1997, dvorak2006}}
@article{fujita2019pre, author = {Fujita, Haru and Eze, Chidi}, year = 2019, journal = {bioRxiv},
  title = {Young bees learn the path of the sun in three flights},
  doi = {10.1101/0000001}, cites = {aldous1968, dvorak2006, eze2015}}
@article{fujita2020, author = {Haru Fujita and Chidi Eze}, year = 2020, journal = hm,
  title = {Young Bees Learn the Path of the Sun in Three Flights},
  abstract = {Bees that had only seen the afternoon sky were released at dawn. After three flights
    they allowed for the sun's movement as well as experienced foragers did.},
  doi = {10.5555/hm.2020.5}, cites = {aldous1968, brandt1984, dvorak2006, eze2015, kowal2012}}
@article{gill2023, author = {Gill, Amrit and Lindqvist, Saga}, year = 2023, journal = jin,
  title = {Wildfire smoke scrambles the sky compass}, keywords = {polarization, pollution},
  doi = {10.5555/jin.2023.17},
  cites = {aldous1968, brandt1984, castell1997, fujita2019pre, fujita2020, 10.5555/optics.1990.7}}

% Distance and path integration

@article{haddad1999, author = {Haddad, Rana and Brandt, J{\"u}rgen}, year = 1999, journal = jin,
  title = {Bees in a striped tunnel measure distance by optic flow},
  doi = {10.5555/jin.1999.2}, cites = {aldous1968, brandt1984}}
@article{ito2010, author = {Ito, Ken}, year = 2010, journal = jin,
  title = {Flights over calm water are underestimated},
  doi = {10.5555/jin.2010.30}, cites = {aldous1968, brandt1984, haddad1999}}
@misc{jensen2018pre, author = {Jensen, Bj{\o}rn and Ito, Ken and Eze, Chidi}, year = 2018,
  title = {A circuit model of the home vector}, archiveprefix = {arXiv}, eprint = {1800.00001},
  cites = {aldous1968, eze2015, haddad1999}}
@article{jensen2019, author = {Jensen, Bj{\o}rn and Ito, Ken and Eze, Chidi}, year = 2019,
  title = {Path integration with sixteen neurons}, journal = nl, eprint = {1800.00001},
  abstract = {We join a sky compass to an optic-flow odometer in a model that uses only known
    connections. It steers a simulated bee home, and makes the same errors over water.},
  doi = {10.5555/nl.2019.61}, cites = {aldous1968, eze2015, haddad1999, ito2010, jensen2018pre}}
@inproceedings{moreau2021, author = {Moreau, L{\'e}a and Jensen, Bj{\o}rn}, year = 2021,
  title = {A 40-gram drone that flies home like a bee}, booktitle = {Small Flying Machines},
  doi = {10.5555/sfm.2021.9}, cites = {arXiv:1800.00001v2, haddad1999, castell1997, novak2016}}
@article{osei2024, author = {Osei, Kwame and Ito, Ken}, year = 2024,
  title = {Crosswinds bend the home vector}, journal = {arXiv preprint arXiv:2400.00002},
  cites = {aldous1968, brandt1984, haddad1999, ito2010, jensen2019, patel2014}}

% Landmarks and maps

@article{quist1992, author = {Quist, Anna and Okafor, Ngozi}, year = 1992, journal = hm,
  title = {Bees match remembered snapshots to find a feeder},
  doi = {10.5555/hm.1992.8}, cites = {aldous1968, brandt1984}}
@article{kowal2012, author = {Kowal, {\L}ucja and Quist, Anna}, year = 2012, journal = jin,
  title = {Learning flights, tracked by harmonic radar},
  doi = {10.5555/jin.2012.54}, cites = {aldous1968, quist1992, 10.5555/radar.2001.4}}
@article{patel2014, author = {Patel, Dev and Kowal, {\L}ucja}, year = 2014, journal = hm,
  title = {Displaced foragers take shortcuts: evidence for a map}, doi = {10.5555/hm.2014.21},
  cites = {aldous1968, brandt1984, kowal2012, quist1992, 10.5555/radar.2001.4}}
@article{novak2016, author = {Nov{\'a}k, Petr}, year = 2016, journal = hm,
  title = {Shortcuts without a map: familiar views are enough},
  doi = {10.5555/hm.2016.2}, cites = {aldous1968, patel2014, quist1992, haddad1999}}
@article{rossi2022, author = {Rossi, Chiara and Nov{\'a}k, Petr and Patel, Dev}, year = 2022,
  title = {Hedgerows and roads as flight lines in \emph{Apis mellifera}}, journal = jin,
  doi = {10.5555/jin.2022.33},
  cites = {aldous1968, brandt1984, kowal2012, novak2016, patel2014, 10.5555/radar.2001.4}}
@phdthesis{silva2025, author = {da Silva, In{\^e}s}, year = 2025, school = {Meadow University},
  title = {When compass, odometer and landmarks disagree},
  cites = {aldous1968, brandt1984, eze2015, fujita2020, ito2010, jensen2018pre, jensen2019,
    novak2016, osei2024, Tanaka 1975}}

% Two different papers that have one title and one author

@article{okafor2008, author = {Okafor, Ngozi}, year = 2008, journal = hm,
  title = {Recent advances in bee navigation},
  doi = {10.5555/hm.2008.1}, cites = {aldous1968, dvorak2006, haddad1999, quist1992}}
@article{okafor2021, author = {Okafor, Ngozi}, year = 2021, journal = hm,
  title = {Recent advances in bee navigation},
  doi = {10.5555/hm.2021.1}, cites = {aldous1968, eze2015, fujita2020, jensen2019, novak2016}}
