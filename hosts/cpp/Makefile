# Builds the C++ programs into dist/, from the library that has been built into dist/c.
DIST = ../../dist
CFLAGS = -O2
CXXFLAGS = -std=c++20 -O2 -Wall -Wextra -Werror
LIBRARY = $(DIST)/playable_rt.o $(DIST)/playable_try.o $(DIST)/c/libplayable.a

all: $(DIST)/pick $(DIST)/tests $(DIST)/scale

$(DIST)/%.o: $(DIST)/c/%.c $(DIST)/c/playable.h
	$(CC) $(CFLAGS) -c $< -o $@

$(DIST)/%: %.cpp $(wildcard *.hpp) $(LIBRARY)
	$(CXX) $(CXXFLAGS) -I$(DIST)/c $< $(LIBRARY) -pthread -o $@

.SECONDARY:
