951 1048 1012 983 1030 969 1072 1020 999 1026 964 1018 1032 1032 1018 969 1012 960 1009 983 979 1026
1064 1049 991 990 973 985 1007 1016 989 1003 967 986 1043 1044 1018 1005 1009 981 966 1018 968 1014
966 999 1052 1020 998 1009 954 1030 977 976 979 1003 979 981 1015 1006 1038 1025 1037 966 1003 1017
1028 991 1019 1034 973 975 976 1008 967 1001 986 970 946 1069 1039 1032 953 1027 990 963 983 986
1049 1005 999 1015 1015 963 1036 1007 1031 1051 991 1071 991 992 934 1042 995 983 984 1018 1034 1022
993 980 944 981 1014 988 1059 1030 992 1016 1007 978 991 955 991 1032 987 1053 995 1023 1015 981 967
1014 1025 1000 997 915 981 1029 1033 1012 977 1027 992 1025 1044 973 993 1009 1013 1004 1027 1029
984 998 1032 969 984 938 975 1060 1065 990 1056 1017 1014 999 1037 959 1046 1009 1003 950 1074 1028
1011 1006 1032 989 1013 1027 983 983 1039 977 978 1019 1065 1058 975 1066 964 991 1016 1032 1027
1019 948 955 1003 1019 1004 984 1012 1032 915 1041 1056 1024 984 1004 1005 1065 1014 1028 1034 1008
985 953 983 1027 1028 945 990 1003 1026 990 991 1001 1015 1002 978 994 1005 984 996 995 955 1055 999
1026 1060 1012 977 1001 978 991 1024 980 1019 1009 1048 1017 1028 1021 989 993 973 967 1064 971 1036
995 968 1003 1027 1030 1035 1000 1014 981 978 1022 1028 995 1001 983 1002 966 1005 1000 995 1062 977
1009 1022 977 1027 974 1013 1005 1045 951 1047 1084 1020 968 1005 963 1024 1005 966 1054 993 1046
990 989 963 1010 996 972 1054 996 1061 1010 945 955 1007 1051 993 970 975 1032 1045 994 972 964 1022
967 998 992 1051 942 965 982 1035 985 1029 976 939 972 1036 981 963 990 972 1006 1004 1025 1013 1071
949 1034 902 1018 977 985 979 1011 988 1022 995 1029 1071 1011 1010 974 1005 992 970 973 1062 943
956 964 996 987 1011 1009 1001 966 979 1028 1032 987 1015 975 971 957 1027 1060 1006 1017 1021 996
936 1030 1011 1043 998 988 1064 1056 1021 961 976 974 1006 996 995 1024 955 945 1000 1014 1003 1059
988 989 992 970 1025 1009 1045 942 960 1034 1013 994 1010 1025 979 1037 1020 998 994 1035 998 983
962 984 1004 972 983 1036 977 1023 1014 920 1019 999 964 990 981 994 987 1027 1012 1032 1037 976
1012 1019 963 1042 1013 1003 1016 976 1015 1034 1046 1012 1008 993 932 989 990 1023 1001 999 1039
1011 1018 965 988 971 1025 994 983 993 986 1039 1045 1022 1003 1053 1028 1032 978 1001 1010 955 969
1021 954 1023 1010 1002 990 995 1046 957 1002 1019 1008 992 985 999 1031 998 989 978 1034 966 1012
1000 991 1025 1041 1007 1037 1006 1000 976 981 1056 1006 949 1019 1013 977 1026 1003 936 990 995
1030 1006 1011 996 1005 999 1034 1005 1025 1012 1080 990 1012 956 981 1024 973 995 986 985 970 996
1012 1013 973 1008 949 1045 994 1028 948 1052 1050 996 1037 1001 1022 994 1004 955 931 981 990 1076
983 1056 986 964 984 1006 965 1051 984 996 969 981 1048 958 1012 988 965 998 945 1025 1015 995 1009
970 994 1004 959 997 996 984 991 1036 993 1061 993 1003 982 995 997 970 1015 991 986 957 962 1043
1037 935 983 988 1009 983 995 975 980 1017 956 959 1002 996 1028 963 955 1042 991 1057 1045 986 984
1024 992 1030 1034 1050 988 1017 1011 1039 1050 1019 1016 980 1037 1069 929 1043 982 960 989 995
1030 1039 984 1020 1021 991 967 999 1011 984 986 1024 1020 1027 1002 950 980 1040 971 1004 999 959
1021 1019 986 980 984 988 997 1020 1014 969 1030 1027 1002 1007 1012 996 1029 991 1043 1041 976 966
1045 1058 1020 968 922 1048 1025 989 966 1017 953 913 1003 979 1007 1006 1011 1009 975 1027 961 996
1000 996 996 984 999 940 1035 1024 1021 1031 1017 1045 954 1060 945 983 983 1056 1040 1031 1007 990
982 995 1016 1056 1040 1035 983 1002 994 1040 1016 1042 1091 982 1007 1006 962 1041 1030 984 984
1019 1011 958 972 1027 946 1004 1050 942 1008 961 1007 980 1007 985 1032 962 1028 1047 970 1021 1019
1026 965 1006 997 1002 994 931 964 1027 1001 981 966 976 1028 961 980 994 1013 1003 1042 947 1004
1049 1008 1033 1018 1027 1037 1037 978 1001 1017 987 991 1038 1027 1070 989 1011 1007 1024 1016 997
996 1009 1044 984 1052 1005 990 1033 1009 1005 1007 955 969 968 994 984 966 1008 958 1028 981 1037
1011 1000 949 993 1046 935 962 1039 1033 962 972 1024 991 981 1000 1007 1019 981 1026 1022 993 1009
996 961 943 955 994 978 1017 915 980 973 989 1007 1010 953 1010 1020 955 1023 1015 1053 1015 990
1003 1012 953 1012 1020 1019 981 1023 993 1004 1024 951 1012 1005 1034 1042 1049 1011 969 1053 972
1045 1028 1007 1012 1034 1047 974 985 1015 1036 1023 1013 971 1014 991 1007 1012 986 999 990 948 985
1070 1047 1000 968 990 964 1051 1048 1015 961 999 1037 1032 981 1008 955 1014 940 927 937 922 1042
1009 1020 980 1004 1008 979 1045 1013 1023 991 1003 1015 1021 3026 2847 2955 3064 3000 3103 2917
2847 3082 2976 2955 3048 2965 3004 2984 3028 2915 3155 2725 3192 3073 2894 3094 2934 3054 2956 2970
3182 2938 2900 2990 3111 2993 3028 2967 2864 2788 3024 3125 3064 3115 3089 3014 2991 3115 2924 2883
3011 3019 3005 986 989 1017 1024 951 992 982 966 1062 1005 1088 1007 953 1009 977 984 972 959 999
1055 980 1013 984 1043 1002 1027 1006 1000 1029 989 1034 966 1014 985 937 1000 982 1016 1028 976 997
978 1006 969 1022 973 985 1008 1013 978 979 968 967 1007 1000 1012 997 1022 1008 1067 1030 987 1003
1000 1031 1016 1003 1043 981 1006 1067 1029 986 1048 993 999 1010 982 999 1010 941 1025 1017 1008
964 1026 988 1034 991 1082 964 1055 999 1077 940 937 1009 1005 1011 1000 991 1074 1033 1030 1005
1030 1026 1044 1014 1029 1039 1033 1025 976 1015 953 967 946 1029 1000 936 1016 982 1001 1001 995
1049 988 1050 986 960 1043 985 998 1008 1029 978 982 997 989 958 1038 1042 947 937 970 978 961 1010
1029 1006 947 980 991 983 978 995 1037 1004 976 1071 1014 1039 999 985 1008 1001 990 992 1033 1002
1020 995 1066 993 1016 990 1006 960 985 997 983 1056 998 1020 968 1050 963 956 1008 1005 1036 1007
1043 997 1026 995 974 1047 968 1024 997 954 1028 1044 995 1002 1010 993 1031 1002 995 965 960 1004
1027 1017 983 998 956 1014 1027 976 955 946 966 1004 1022 1047 966 996 996 1003 969 995 1088 1003
961 980 978 1041 964 1016 1017 992 1061 972 975 1045 995 987 1013 1025 1008 966 1005 1022 999 924
1001 1011 959 961 989 948 954 1058 958 1034 984 936 988 1012 989 1029 994 974 1031 997 1011 1030
1005 959 1026 994 1037 976 978 928 991 944 979 1036 972 1035 990 989 981 1002 979 1001 1031 996 949
967 1050 993 1032 993 1027 932 1022 1002 991 1051 959 1031 999 1023 994 1008 967 1017 1007 939 1017
1025 1022 1021 1038 1005 997 940 1015 1025 1044 962 940 993 1026 980 1017 1000 1024 1002 1016 992
992 1009 1012 995 1006 1045 989 986 1015 986 995 1050 1027 1018 997 998 1002 1008 1024 1074 1033
1009 1020 1005 1002 995 1007 964 1032 1020 1020 997 998 972 983 994 971 971 1003 1012 1050 998 983
975 1014 979 979 983 963 1011 977 1026 1050 1000 1076 1007 983 1017 1008 1001 977 1041 1007 1060
1003 1007 999 993 965 999 954 980 1013 1030 1000 983 1013 998 974 948 1003 1051 944 1001 954 1029
1007 1017 976 964 1010 1007 998 995 968 963 1074 1017 973 970 1005 999 963 1040 1023 1031 1041 1071
943 1070 1035 1040 962 978 961 970 989 1003 1003 1019 944 996 1009 1010 1000 990 985 1000 946 978
1004 976 1020 1000 967 1042 1015 959 1015 979 952 965 1017 1009 1047 951 989 1003 1009 1011 1055 921
973 1029 996 1017 930 985 1004 1001 1071 974 970 995 999 950 1029 1010 1017 981 998 997 997 967 1049
1020 1008 942 969 1012 1002 957 969 984 1039 971 1020 996 966 1052 981 1038 982 963 1045 1023 945
1041 994 1020 986 1035 993 1023 997 996 1028 976 988 1031 989 1001 1011 985 936 1039 993 979 1008
1039 1006 1002 976 995 1022 973 1046 1053 940 1038 1029 1012 1064 984 1002 986 1025 991 997 979 996
1017 979 959 986 1016 973 975 1021 1013 1038 995 990 964 987 970 1010 966 1015 1041 1001 1008 989
942 1026 980 986 965 1055 935 1015 1024 1026 1012 970 1028 1060 992 1014 994 1002 959 968 1037 978
953 938 1024 975 1069 966 1020 973 1003 1005 1073 985 993 989 982 992 1047 994 1025 968 1016 1027
957 988 1043 1024 1015 1054 1012 1038 1034 1011 1019 1082 1012 1000 1002 929 995 1030 1007 989 923
1019 1013 998 932 994 962 995 959 1021 977 1000 953 971 1015 956 1018 953 1021 1070 1010 948 1008
1021 1020 953 977 1034 1002 994 992 993 966 966 997 999 969 993 1010 1006 997 1002 948 1002 986 1014
993 1006 1031 1010 1027 980 1006 1050 998 960 1023 1017 1002 995 1038 1028 1017 964 1005 1021 978
984 953 1036 1020 991 1023 1010 1040 980 1011 945 1026 947 1013 960 946 1008 1057 969 975 1007 988
977 1009 960 981 1031 1026 1063 931 1027 1007 984 999 978 994 1003 936 1022 1033 1065 1088 991 1001
975 1008 1023 1024 993 956 1006 978 993 1003 995 1039 985 977 1031 988 993 1021 973 975 1013 995 991
1021 1017 994 1016 1016 1013 975 1010 958 1020 1029 1055 985 972 955 1010 1036 1079 1042 983 957
1015 1026 1024 998 1026 1047 1021 1054 987 933 1020 941 1000 947 1034 1004 984 990 971 996 1018 1008
994 1029 1028 1001 1009 999 974 978 1007 978 943 961 968 1029 952 986 992 1027 1082 1008 979 996
1040 985 963 1027 921 1013 984 961 986 1075 1010 973 995 979 945 987 1027 992 1040 1001 934 977 1031
1025 960 974 981 1040 998 1014 1006 1010 1033 993 1014 1034 969 981 986 1012 1026 1030 979 1002 996
1049 1048 987 974 959 1027 1012 945 967 1049 1047 977 988 947 1046 995 1072 1007 1014 1052 966 968
981 983 1024 1025 1030 1010 997 1002 967 941 991 959 959 949 935 1022 1028 1058 984 1051 993 929 991
1016 1011 1043 995 1015 1023 1017 1008 1003 996 1031 1007 991 1002 1018 992 1012 955 998 980 950 982
1008 952 994 1002 988 1034 1014 1003 997 1005 959 992 1041 956 1037 1018 1044 951 1026 1021 1028 952
983 1024 1002 978 962 1000 997 1012 1028 976 1036 941 1002 968 1009 969 987 959 1003 948 997 1004
1013 965 1057 1022 1039 1042 1017 1032 1015 1021 1030 1034 990 1012 1014 969 1054 1013 973 1032 1042
1026 977 1009 1048 1045 1025 969 1025 1004 979 948 1058 1002 974 975 1007 990 1021 996 966 1008 990
1049 984 973 996 972 943 996 992 1030 953 994 1014 1016 942 1009 985 1016 1000 974 997 980 1022 1004
1003 999 1002 957 1047 1002 985 990 963 990 1004 975 963 1032 1009 990 973 1000 974 968 990 1018 969
977 997 1052 1039 989 1003 1008 1030 991 1059 1000 967 997 1020 1008 967 1007 997 969 1011 972 959
1015 1018 945 978 989 993 1007 1047 1052 1028 995 1030 989 996 995 1013 1051 948 998 964 1006 987
1010 945 965 977 1052 1015 1013 975 972 1033 946 1022 1008 988 1018 982 1022 989 964 993 1006 1024
979 1022 1003 1020 1037 1016 1077 964 1004 968 1005 1042 1029 1015 1040 991 1013 995 1014 970 980
1002 1039 980 1054 987 981 1011 1018 1007 1056 1017 980 965 1013 1060 969 1032 1002 978 967 983 997
1050 976 1024 1000 994 993 978 958 984 1025 1017 960 1002 1017 988 1047 1010 986 1021 981 1044 1013
1009 1040 1015 994 1030 950 1040 936 1005 969 1042 1047 986 953 984 1047 975 965 975 985 945 1005
1068 1046 967 989 997 985 999 1013 974 995 1049 984 1000 1031 1021 1051 1048 1056 985 969 960 985
949 979 1030 966 1020 1039 963 953 987 970 1021 1001 1033 972 1026 995 991 957 1010 1013 1028 1029
1011 1015 1002 997 1006 979 1012 1018 1012 972 1030 1022 984 1050 1010 976 954 1013 1019 1038 986
982 986 974 1022 1031 983 922 1003 1007 1004 1025 995 1004 1024 986 954 974 956 991 1006 977 1016
1008 1005 916 1000 1085 980 1026 977 983 1059 954 1003 1032 1000 1017 1044 1004 999 995 996 982 997
982 1028 989 996 995 1113 989 1034 996 1006 993 991 989 1032 1046 1021 1037 1037 956 982 965 1039
1055 938 1011 1023 1014 960 1021 1041 981 984 984 1022 987 951 1012 1008 1044 1029 938 1003 1034 965
1052 1013 1011 1010 970 1045 1004 1003 999 986 930 1023 997 983 1028 965 1036 1012 1035 940 1013 955
1032 983 1027 1016 967 999 1030 978 963 994 1010 953 981 1051 1025 1028 1019 989 996 1039 991 1001
1004 986 974 974 1028 1002 1001 1040 1035 1052 1030 965 1020 976 1003 1038 978 1021 1003 989 966
1057 998 996 987 1013 1024 957 1037 970 995 958 1008 954 1029 978 981 985 1017 1020 1012 998 987
1006 991 1023 1002 1004 990 1028 974 1016 1055 978 1028 937 1011 1019 984 958 1020 964 1008 1034 982
1038 975 1014 984 976 1016 953 997 966 981 1039 1017 994 1013 1020 1026 1018 994 1059 1014 991 987
1030 990 1002 999 1021 1029 1001 983 1009 999 1008 995 999 1017 991 960 1023 1033 967 997 1000 1067
994 1036 1002 977 1006 1011 934 1001 995 1008 1081 989 972 941 1002 985 1010 953 1017 1040 976 979
1041 983 982 1051 964 1024 1020 971 977 996 977 1000 963 1010 1004 1011 989 998 996 1005 1028 980
1032 981 1020 969 1011 1049 993 991 980 984 1043 1057 1049 1075 971 1026 988 996 1018 981 986 971
978 987 1000 978 1006 1014 940
